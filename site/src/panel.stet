// A dialog with a title and a button to close it.
import icons { Icon }
import widgets/dialog { Dialog }

pub view Panel(title: Str, note: Str = "", is_wide: Bool = false, children: view(), on.close) {
  <Dialog
    class={if is_wide { "panel wide-panel" } else { "panel" }}
    aria-label={title}
    on.close={on.close()}
  >
    <header>
      <h2>{title}</h2>
      <span class="note">{note}</span>
      <button class="icon ghost" aria-label="Close" on.click={on.close()}>
        <Icon name={icons.x}/>
      </button>
    </header>
    children()
  </Dialog>
}
