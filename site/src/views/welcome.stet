// What the player sees once the door is open.
import icons { Icon }
import ../address
import ../game
import ../rules/door { Door }
import ../saving
import ./residents { resident_at }

pub view Welcome() {
  live resident = resident_at(game.scene)

  <section id="welcome" class="welcome" tabindex="-1">
    <Icon name={@resident.icon}/>
    <h2>"The door opens"</h2>
    <p>{@resident.greeting}</p>
    if game.scene is :street(door) {
      <WayOn door={door}/>
    } else {
      <a class="button primary" href={address.link_to_draft}>
        "Set a door of your own"<Icon name={icons.arrow_right}/>
      </a>
    }
  </section>
}

view WayOn(door: Door) {
  if saving.progress.next_unsolved(door) is some(next) {
    <a class="button primary" href={address.link_to(next)}>
      "On to {next.address()}"<Icon name={icons.arrow_right}/>
    </a>
  } else {
    <p>"That was the last one. Every house in town is lit."</p>
  }
}
