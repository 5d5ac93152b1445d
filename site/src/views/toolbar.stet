import icons { Icon }
import ../document
import ./file_menu { FileMenu }

pub view Toolbar() {
  <header class="bar">
    <h1><Icon name={icons.hash}/>"Phone Menus That Fit"</h1>
    <p class="muted wide-only">
      "Write a menu in English and Swahili, see where it breaks, and dial it."
    </p>
    <div class="tools">
      <button
        class="ghost icon"
        aria-label="Undo"
        data-tip="Undo"
        disabled={not document.can_undo}
        on.click={document.go_back()}
      >
        <Icon name={icons.undo_2}/>
      </button>
      <button
        class="ghost icon"
        aria-label="Redo"
        data-tip="Redo"
        disabled={not document.can_redo}
        on.click={document.go_forward()}
      >
        <Icon name={icons.redo_2}/>
      </button>
      <FileMenu/>
    </div>
  </header>
}
