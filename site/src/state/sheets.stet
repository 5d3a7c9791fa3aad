// Which sheet is open over the diagram.
import ../rules/dies { Side }
import ./cabinet

pub type Sheet = find_die(Side) | fresh_die(side: Side, name: Text)

pub var current: Sheet? = none

pub fn open(sheet: Sheet) {
  cabinet.hide_notice()
  @current = sheet
}

pub fn close() { @current = none }
