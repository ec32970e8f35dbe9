// What the player sees once the door is open.
import icons { Icon }
import ../address
import ../game
import ./residents { resident_at }

pub view Welcome() {
  live resident = resident_at(game.door)

  <section id="welcome" class="welcome" tabindex="-1">
    <Icon name={@resident.icon}/>
    <h2>"The door opens"</h2>
    <p>{@resident.greeting}</p>
    if game.progress.next_closed(game.door) is some(next) {
      <a class="button primary" href={address.link_to(next)}>
        "On to {next.address()}"<Icon name={icons.arrow_right}/>
      </a>
    } else {
      <p>"That was the last one. Every house in town is lit."</p>
    }
  </section>
}
