// The menu of what can be done to the quarry as a whole.
import icons { Icon }
import widgets/menus { Menu, MenuItem }
import ../downloads
import ../quarry
import ./dialogs { begin }

pub view QuarryMenu() {
  <Menu class="ghost">
    view label() { "Quarry" <Icon name={icons.chevron_down}/> }
    <MenuItem on.click={begin(:adding)}>"Add a fragment…"</MenuItem>
    <MenuItem disabled={quarry.genera.is_empty()} on.click={begin(:renaming)}>
      "Rename a genus…"
    </MenuItem>
    <MenuItem on.click={begin(:importing)}>"Import a catalog…"</MenuItem>
    <MenuItem on.click={downloads.save_catalog()}>"Download as CSV"</MenuItem>
    <MenuItem on.click={begin(:starting)}>"Start a new quarry…"</MenuItem>
    <MenuItem on.click={begin(:loading_sample)}>"Load the sample…"</MenuItem>
  </Menu>
}
