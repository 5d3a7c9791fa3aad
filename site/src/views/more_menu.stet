import icons { Icon }
import widgets/menus { Menu, MenuItem }
import ../state/cabinet
import ../state/sheets

pub view MoreMenu() {
  <Menu>
    view label() { <Icon name={icons.menu}/>"More" }
    <MenuItem on.click={sheets.open(:new_series)}>
      <Icon name={icons.plus}/>"Start a new series"
    </MenuItem>
    <MenuItem on.click={sheets.open(:backup)}>
      <Icon name={icons.download}/>"Back up or restore"
    </MenuItem>
    <MenuItem disabled={not cabinet.can_redo} on.click={cabinet.step(:redo)}>
      <Icon name={icons.redo_2}/>"Redo last change"
    </MenuItem>
    <MenuItem disabled={not cabinet.can_undo} on.click={cabinet.step(:undo)}>
      <Icon name={icons.undo_2}/>"Undo last change"
    </MenuItem>
  </Menu>
}
