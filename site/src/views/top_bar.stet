import icons { Icon }
import ../state/commands
import ../state/editor
import ../state/screen
import ./icon_button { IconButton }

pub view TopBar() {
  <header class="top-bar">
    <img src="/icon.svg" alt="" width="28" height="28"/>
    <h1>"Rounded Corner Shaper"</h1>
    <IconButton
      icon={icons.undo_2}
      label="Undo"
      disabled={not editor.can_undo}
      on.click={commands.undo()}
    />
    <IconButton
      icon={icons.redo_2}
      label="Redo"
      disabled={not editor.can_redo}
      on.click={commands.redo()}
    />
    <IconButton icon={icons.info} label="Help" on.click={screen.open(:help)}/>
    <button class="primary" on.click={screen.open(:export)}>
      <Icon name={icons.download}/>"Export"
    </button>
  </header>
}
