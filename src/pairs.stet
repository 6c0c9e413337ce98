// Records which earlier panel each exported file is, by their positions. Whatever the matching
// rules propose, nothing gets two partners and no pair is undone.

pub type Pairs { pub readonly file_of: List<Size?>, pub readonly panel_of: List<Size?> }
  claim every panel, partner in @file_of {
    if partner is some(file) { file < @panel_of.size and @panel_of[file] == panel }
  }
  claim every file, partner in @panel_of {
    if partner is some(panel) { panel < @file_of.size and @file_of[panel] == file }
  }

pub spec fn Pairs.extends(self, earlier: Pairs) -> Bool {
  @file_of.size == earlier.file_of.size
    and @panel_of.size == earlier.panel_of.size
    and every file, partner in earlier.panel_of { partner is none or @panel_of[file] == partner }
}

pub fn Pairs.new(panel_count: Size, file_count: Size) -> Pairs {
  Pairs { file_of: List.filled(panel_count, none), panel_of: List.filled(file_count, none) }
}

pub fn Pairs.add(edit self, panel: Size, file: Size) {
  require panel < @file_of.size and file < @panel_of.size
  require @file_of[panel] is none and @panel_of[file] is none

  @file_of[panel] = file
  @panel_of[file] = panel
}

// Makes room for more panels, after the ones that are there.
pub fn Pairs.add_panels(edit self, count: Size) { @file_of.grow_by(count, none) }
