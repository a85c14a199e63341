// What a first visit starts with.
import ./desk { Desk, Layout }
import ./line { Weight }
import ./screens { Screen }
import ./tree { Group, Node, Pane }
import ./workspace { Workspace }

const translation = Pane {
  id: 0,
  name: "Translation",
  content: :english,
  min_width: 320,
  min_height: 200,
}

const source = Pane { id: 1, name: "Source", content: :persian, min_width: 320, min_height: 200 }

const glossary = Pane {
  id: 2,
  name: "Glossary",
  content: :glossary,
  min_width: 220,
  min_height: 160,
}

const notes = Pane { id: 3, name: "Notes", content: :notes, min_width: 260, min_height: 140 }
const files = Pane { id: 4, name: "Files", content: :files, min_width: 220, min_height: 160 }

pub fn first_desk() -> Desk {
  Desk {
    workspace: side_by_side(),
    layouts: [
      Layout { name: "Side by side", workspace: side_by_side() },
      Layout { name: "One above the other", workspace: stacked() },
      Layout { name: "Wide margins", workspace: wide_margins() },
    ],
    screens: [
      Screen { name: "Half a laptop", width: 683, height: 768 },
      Screen { name: "Laptop", width: 1366, height: 768 },
      Screen { name: "Wide monitor", width: 2560, height: 1080 },
    ],
  }
}

fn leaf(pane: Pane, weight: Weight) -> Node { Node { weight, part: :pane(pane) } }

fn branch(group: Group, weight: Weight) -> Node { Node { weight, part: :group(group) } }

fn workspace_of(columns: List<Node>) -> Workspace {
  Workspace {
    root: branch(Group { id: 100, axis: :across, children: columns }, 1),
    fold_order: [files.id, glossary.id, notes.id, source.id, translation.id],
  }
}

fn side_by_side() -> Workspace {
  texts = Group { id: 102, axis: :across, children: [leaf(source, 450), leaf(translation, 550)] }
  middle = Group { id: 101, axis: :down, children: [branch(texts, 750), leaf(notes, 250)] }
  workspace_of([leaf(files, 120), branch(middle, 680), leaf(glossary, 200)])
}

fn stacked() -> Workspace {
  texts = Group { id: 101, axis: :down, children: [leaf(source, 500), leaf(translation, 500)] }
  workspace_of([leaf(files, 250), branch(texts, 370), branch(references(), 380)])
}

fn wide_margins() -> Workspace {
  workspace_of([
    leaf(files, 250),
    leaf(source, 190),
    leaf(translation, 215),
    branch(references(), 345),
  ])
}

fn references() -> Group {
  Group { id: 102, axis: :down, children: [leaf(glossary, 600), leaf(notes, 400)] }
}
