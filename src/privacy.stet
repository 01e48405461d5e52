// Which modes the files of a design may have.

// The permissions of the group and others that a design's file lacked when it was opened. No file
// that's written for that design may have them.
pub type Privacy { withheld: u16 }

// A new design has no mode, and withholds nothing.
pub fn Privacy.of(mode: Int?) -> Privacy {
  Privacy { withheld: if mode is some(found) { u16(~found & 0o077) } else { 0 } }
}

// The umask may take more away.
pub fn Privacy.new_file_mode(self) -> Int { 0o666 & ~Int(@withheld) }

// Returns the mode that a file should have instead, if it's there and too open.
pub fn Privacy.narrower_mode(self, mode: Int?) -> Int? {
  found = try mode
  if (found & Int(@withheld)) == 0 { none } else { found & ~Int(@withheld) }
}
