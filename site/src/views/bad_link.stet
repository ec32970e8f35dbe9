// What a link shows when it has no door to open.
import icons { Icon }
import ../address
import ../choices

pub view BadLink() {
  <main class="bad-link">
    <Icon name={icons.bell_off}/>
    <h2>"This link doesn't hold a door that can be played."</h2>
    <p>"It may have been cut short on its way, so ask for it again. The streets are still open."</p>
    <a class="button primary" href={address.link_to(choices.last_door)}>
      "Go to {choices.last_door.address()}"<Icon name={icons.arrow_right}/>
    </a>
  </main>
}
