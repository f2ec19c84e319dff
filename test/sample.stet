// The sample capture, for the scripts here and the tests in src/. A script can't import a .tests
// file, so both get it from this one.
pub const sample_log: [u8] = embed "../sample.log"
