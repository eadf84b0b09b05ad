// A sheet of paper that's laid over the page. The clock stands still while one is open.
import icons { Icon }
import widgets/dialog
import ../sheets

pub view Sheet(title: Str, children: view()) {
  <dialog.Dialog class="paper-sheet" aria-label={title} on.close={sheets.close()}>
    <header>
      <h2>{title}</h2>
      <button class="icon ghost" aria-label="Close" on.click={sheets.close()}>
        <Icon name={icons.x}/>
      </button>
    </header>
    children()
  </dialog.Dialog>
}
