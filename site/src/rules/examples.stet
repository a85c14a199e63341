// What a first visit starts with.
import ./desk { Desk }
import ./line { Weight }
import ./screens { Screen }
import ./tree { Group, Node, Pane }
import ./workspace { Workspace }

const translation = Pane {
  id: 0,
  name: "Translation",
  content: :english,
  min_width: 320,
  min_height: 200,
}

const source = Pane { id: 1, name: "Source", content: :persian, min_width: 320, min_height: 200 }

const glossary = Pane {
  id: 2,
  name: "Glossary",
  content: :glossary,
  min_width: 220,
  min_height: 160,
}

const notes = Pane { id: 3, name: "Notes", content: :notes, min_width: 260, min_height: 140 }
const files = Pane { id: 4, name: "Files", content: :files, min_width: 220, min_height: 160 }

pub fn first_desk() -> Desk {
  Desk {
    workspace: side_by_side(),
    screens: [
      Screen { name: "Half a laptop", width: 683, height: 768 },
      Screen { name: "Laptop", width: 1366, height: 768 },
      Screen { name: "Wide monitor", width: 2560, height: 1080 },
    ],
  }
}

fn leaf(pane: Pane, weight: Weight) -> Node { Node { weight, part: :pane(pane) } }

fn branch(group: Group, weight: Weight) -> Node { Node { weight, part: :group(group) } }

fn side_by_side() -> Workspace {
  texts = Group { id: 102, axis: :across, children: [leaf(source, 450), leaf(translation, 550)] }
  middle = Group { id: 101, axis: :down, children: [branch(texts, 750), leaf(notes, 250)] }
  all = Group {
    id: 100,
    axis: :across,
    children: [leaf(files, 120), branch(middle, 680), leaf(glossary, 200)],
  }

  Workspace {
    root: branch(all, 1),
    fold_order: [files.id, glossary.id, notes.id, source.id, translation.id],
  }
}
