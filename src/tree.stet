// Arranges a listing's rows by their paths, and finds those that a target reaches.

import ./entry { Entry }
import ./mode_field { Kind }
import ./script { Operand, Scope }
import ./targets { Part, Pieces, Target }

// A row is a position in `entries`. There's a node for each listed path, and for each folder on the
// way to one. Absolute paths hang from `root_node` and relative ones from `start_node`, and the two
// never meet.
pub type Tree { pub readonly entries: [Entry], nodes: List<Node> }

type Node {
  parent: Int?,  // This is none for the highest folder that a relative path leads up to.
  children: Map<[u8], Int> = Map(),
  rows: List<Int> = [],
  link_row: Int? = none,
  is_folder: Bool = false,
}

const root_node = 0
const start_node = 1

// Nothing says what the folder that `..` leads out of is called. No target can spell this name, but
// a bare `*` matches it.
const unknown_name = "/"

// Where a path leads, which may be off the tree: from `node`, up `above` levels that the listing
// doesn't have, and then down `below` more.
pub type Place { node: Int, above: Int = 0, below: Int = 0 }

pub type Problem = link(Text) | not_a_folder(Text) | option(Text)

pub Problem is Shown {
  fn text(self) -> LogLine {
    match self {
      :link(name) => "can't follow the link {name}"
      :not_a_folder(name) =>
        "cd would fail, since a file that isn't a folder is listed on the way to {name}"
      :option(word) =>
        "a * matches {word}, which would be taken for an option. Put ./ in front of it"
    }
  }
}

// The folder that a script starts in.
pub fn Place.start() -> Place { Place { node: start_node } }

pub fn Tree.new(entries: [Entry]) -> Tree {
  var tree = Tree {
    entries,
    nodes: [Node { parent: root_node, is_folder: true }, Node { parent: none, is_folder: true }],
  }

  for row, entry in entries {
    path = entry.path()
    var at = if path.starts_with("/") { root_node } else { start_node }
    for name in path.split('/') {
      tree.nodes[at].is_folder = true
      if name == "" or name == "." { continue }

      known = if name == ".." { tree.nodes[at].parent } else { tree.nodes[at].children.get(name) }
      at = known else add_node(edit tree.nodes, at, name)
    }

    edit node = tree.nodes[at]
    node.rows.push(row)
    if entry.kind is :directory { node.is_folder = true }
    if entry.kind is :link { node.link_row = row }
  }

  tree
}

// Adds the node that `name` leads to from another, and returns it.
fn add_node(edit nodes: List<Node>, from: Int, name: [u8]) -> Int {
  from name

  added = nodes.size
  if name == ".." {
    nodes.push(Node { parent: none, is_folder: true })
    nodes[added].children[unknown_name] = from
    nodes[from].parent = added
  } else {
    nodes.push(Node { parent: from })
    nodes[from].children[name] = added
  }

  added
}

// Where `cd` leads from `folder`.
pub fn Tree.enter(self, folder: Place, target: Target) -> Place {
  places = @walk(origin(folder, target), target.parts, is_matched: false)
  places.first_where(place => @is_folder(place))
    else fail Problem.not_a_folder(target.text.utf8_lossy())
}

// The rows that an operand reaches from `folder`. A row is there once for each time that chmod
// would come to it.
pub fn Tree.reach(self, folder: Place, operand: Operand, scope: Scope) -> List<Int> {
  target = operand.target
  var rows = List<Int>()
  if target.text.is_empty() { return rows }

  @refuse_options(folder, operand)
  for place in @walk(origin(folder, target), target.parts, is_matched: false) {
    if place.is_in_tree() {
      for row in @nodes[place.node].rows {
        kind = @entries[row].kind
        is_match = kind is :directory or not target.is_only_for_directories()
        if is_match and keeps(scope, kind) { rows.push(row) }
      }
    }

    if scope is not :only_matches { @add_rows_under(place, scope, edit rows) }
  }

  rows
}

table keeps(scope: Scope, kind: Kind) -> Bool {
  :only_matches or :everything | _          => true
  :regular_files               | :file      => true
  :directories                 | :directory => true
  _                            | _          => false
}

fn Tree.add_rows_under(self, place: Place, scope: Scope, edit rows: List<Int>) {
  if place.below > 0 { return }

  var waiting = if place.above > 0 {
    List.filled(1, place.node)
  } else {
    @nodes[place.node].children.values()
  }

  while waiting.pop() is some(at) {
    // Different files can be listed under one name. If one is a link, only a line that gives
    // another kind shows that there's more there than the link.
    node = @nodes[at]
    has_link = node.link_row is not none
    for row in node.rows {
      entry = @entries[row]
      if has_link and entry.given_kind() is none | some(:link) { continue }
      if keeps(scope, entry.kind) { rows.push(row) }
    }

    if has_link and not node.rows.any(row => @entries[row].given_kind() is some(:directory)) {
      continue
    }

    for _, child in node.children { waiting.push(child) }
  }
}

// sh puts in the names that a `*` matches before chmod or find looks for options.
fn Tree.refuse_options(self, folder: Place, operand: Operand) {
  target = operand.target
  if target.is_absolute() { return }

  [:pattern(pieces), ..] = target.parts else return
  for (name, place) in @fitting(folder, pieces) {
    word = concat([name, if target.text.has('/') { "/" } else { "" }])
    if not operand.position.takes_for_option(word) { continue }

    found = @walk(place, target.parts[1..], is_matched: true)
    if found.any(end => @is_folder(end) or not target.is_only_for_directories()) {
      fail Problem.option(word.utf8_lossy())
    }
  }
}

fn origin(folder: Place, target: Target) -> Place {
  if target.is_absolute() { Place { node: root_node } } else { folder }
}

// Where `parts` lead, once for each path that sh would expand them to. A folder that the script
// names is taken to exist, but once a pattern `is_matched`, sh only keeps the paths that it finds.
fn Tree.walk(self, from: Place, parts: [Part], is_matched: Bool) -> List<Place> {
  var places: List<Place> = [from], must_exist = is_matched
  @refuse_links(places)
  for part in parts {
    places.retain(place => @is_folder(place))
    match part {
      :name(name) => places = places.map(place => @step(place, name))
      :pattern(pieces) => {
        places = places.flat_map(place => @fitting(place, pieces).map(((_, found)) => found))
        must_exist = true
      }
    }

    if must_exist { places.retain(place => place.below == 0) }
    @refuse_links(places)
  }

  places
}

fn Tree.refuse_links(self, places: [Place]) {
  for place in places {
    if place.is_in_tree() and @nodes[place.node].link_row is some(row) {
      fail Problem.link(@entries[row].shown_name())
    }
  }
}

fn Tree.step(self, from: Place, name: [u8]) -> Place {
  node = @nodes[from.node]
  if name == "." { return from }
  if name == ".." {
    if from.below > 0 { return Place { ..from, below: from.below - 1 } }
    if node.parent is some(parent) { return Place { node: parent } }
    return Place { ..from, above: from.above + 1 }
  }

  if from.is_in_tree() and node.children.get(name) is some(child) { return Place { node: child } }
  Place { ..from, below: from.below + 1 }
}

// The names in a folder that fit a pattern, and where they lead. As in dash, `.` and `..` count.
fn Tree.fitting(self, folder: Place, pieces: Pieces) -> List<([u8], Place)> {
  var found = List<([u8], Place)>()
  for name in [".", ".."] {
    if targets.fits(pieces, name) { found.push((name.bytes, @step(folder, name))) }
  }

  if folder.is_in_tree() {
    for name, child in @nodes[folder.node].children {
      if targets.fits(pieces, name) { found.push((name, Place { node: child })) }
    }
  } else if folder.below == 0 and targets.fits(pieces, unknown_name) {
    found.push((unknown_name.bytes, Place { ..folder, above: folder.above - 1 }))
  }

  found
}

fn Place.is_in_tree(self) -> Bool { @above == 0 and @below == 0 }

fn Tree.is_folder(self, place: Place) -> Bool {
  not place.is_in_tree() or @nodes[place.node].is_folder
}
