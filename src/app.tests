// Compares the console with a plain list of frames, while frames arrive between the user's actions.

type PortName = a | b | c
type SmallTime = Int where 0 <= it <= 30

type Step =
  | report(PortName, SmallTime)
  | choose_port(u8)
  | choose_episode(u8)
  | acknowledge
  | take_back
  | remove

const gap = 3

data Seen { port_name: Text, at: Int, is_acknowledged: Bool = false }

// A port's frames in order of time, split wherever it was quiet for longer than the gap.
fn model_episodes(model: [Seen], name: Str) -> List<List<Seen>> {
  var episodes = List<List<Seen>>()
  frames = model.filter(seen => seen.port_name == name).sorted_by(seen => seen.at)
  for index, seen in frames {
    if index == 0 or seen.at - frames[index - 1].at > gap { episodes.push([]) }
    episodes[episodes.size - 1].push(seen)
  }

  episodes
}

fn expect_same(app: App, model: [Seen]) {
  expect app.network.names == Set.of(model.map(seen => seen.port_name)).keys().sorted()
  var total = 0, acknowledged = 0
  for name in app.network.names {
    (port, episodes) = (app.network.ports[name], model_episodes(model, name))
    expect port.timeline.size == episodes.size
    for row, frames in episodes {
      times = port.members(row).map(id => Int(port.frames.at(id).at)).sorted()
      expect times == frames.map(seen => seen.at)
      is_acknowledged = frames.all(seen => seen.is_acknowledged)
      expect port.episode(row).is_acknowledged == is_acknowledged
      total += 1
      acknowledged += Int(is_acknowledged)
    }
  }

  expect app.network.acknowledged_count() == acknowledged
  expect app.network.open_count() == total - acknowledged
  expect app.network.frame_count() == model.size
  expect (app.selection is none) == model.is_empty()
}

test "the console agrees with a plain list of frames" (steps: List<Step>) {
  var app = App.new(gap), model = List<Seen>()
  for step in steps {
    chosen = copy app.selection
    match (step, chosen) {
      (:report(name, at), _) => {
        app.receive([:line(copy "{at} {name.name} crc".bytes)])
        model.push(Seen { port_name: name.name, at })
        if chosen is some(was) {
          expect app.selection?.port_name == was.port_name and app.selection?.at == was.at
        }
      }
      (_, none) => {}
      (:choose_port(row), _) => app.select_port(Int(row) % app.network.names.size)
      (:choose_episode(row), some(selection)) => {
        app.select_episode(Int(row) % model_episodes(model, selection.port_name).size)
      }
      (:acknowledge | :take_back, some(selection)) => {
        app.mark_episode(if step is :acknowledge { :acknowledge } else { :take_back })
        for frames in model_episodes(model, selection.port_name) {
          if not frames.any(seen => seen.at == selection.at) { continue }
          for edit seen in model {
            if frames.has(seen) { seen.is_acknowledged = step is :acknowledge }
          }
        }
      }
      (:remove, some(selection)) => {
        app.remove_port()
        model.retain(seen => seen.port_name != selection.port_name)
      }
    }

    expect_same(app, model)
  }
}
