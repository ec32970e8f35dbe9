// Keeps the door in the page's address, so that Back, a bookmark and a shared link all work.
import router
import ./choices
import ./game
import ./rules/door { Door }

live asked_for = Door.from_code(router.query("door") else "")

// An address that names no door goes on from the last one that was visited.
pub fn wanted_door() -> Door { @asked_for else choices.last_door }

pub fn link_to(door: Door) -> Href { "?door={door.code()}" }

task follow_address {
  restart on @asked_for

  door = wanted_door()
  if @asked_for is none { router.replace(link_to(door)) }
  choices.remember_door(door)
  if door != game.door {
    game.visit(door)
    Window.scroll_to("top")
  }
}
