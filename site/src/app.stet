// A safety card for a cave that elephants ate.
import widgets/tooltips
import ./deck { Deck }
import ./instructions { Instructions }
import ./manifest { Manifest }
import ./selection

view Page() {
  <main
    class="safety-card light"
    on.keydown.escape={if not is_escape_taken(event) { selection.clear() }}
  >
    <Masthead/>
    <Deck/>
    <Instructions/>
    <Manifest/>
    <footer>
      <strong>"Please do not remove this card from the mountain."</strong>
      " Real elephants do dig for salt, in the caves of Mount Elgon. Nothing here is a record of them."
    </footer>
    <tooltips.Tooltips/>
  </main>
}

// A field or an open menu has its own use for the key.
fn is_escape_taken(event: KeyEvent) -> Bool {
  event.in_text_field or not Window.find(":popover-open", "id").is_empty()
}

view Masthead() {
  <header class="masthead">
    <div>
      <h1>"Your Nearest Salt Exit"</h1>
      <p>
        "Please take a moment to study the mountain. Elephants ate this cave, one scoop at a time."
      </p>
    </div>
    <p class="disclaimer">
      <strong>"All data on this card is invented."</strong>
      " None of these elephants or droughts existed."
    </p>
  </header>
}
