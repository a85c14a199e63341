import extra/panes/sizes { Room }
import ./arrangement { line_of }
import ./frame { Frame }
import ./line { Divider }
import ./sketches { capped_scenes, scenes }

test "a push gives the sizes that Stet's own panes would" (seed: u32, choice: u16) {
  for (space, window) in scenes(seed) + capped_scenes(seed) {
    :group(group) = space.root.part else continue
    shown = space.shown_in(window)
    frame = Frame { area: window.area(), shown, text_size: 16, direction: :ltr }
    line = line_of(group, frame) else continue
    rooms = List.filled_by(line.spans.size, i => {
      Room(line.spans[i], line.least[i], line.most[i], false)
    })

    for index in 0..line.spans.size {
      Divider { back, forward, .. } = line.divider_after(index) else continue
      for distance in [-back, forward, Int(choice) % (back + forward + 1) - back] {
        expect pushed(line, index, distance)
          == sizes.resize(rooms, index, distance).map(room => room.size)
      }
    }
  }
}
