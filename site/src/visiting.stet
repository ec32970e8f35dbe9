// Goes to the scene that the address names, whenever that changes.
import router
import ./address
import ./choices
import ./game
import ./history
import ./ringing
import ./rules/scene { Scene }
import ./saving
import ./selection

task follow_address {
  restart on address.asked_for

  scene = address.wanted_scene()
  match scene {
    :street(door) => {
      if address.asked_for is none { router.replace(address.link_to(door)) }
      choices.remember_door(door)
    }
    :friend(invitation) => saving.list_friend(invitation)
    :draft | :bad_link => {}
  }

  if scene != game.scene { visit(scene) }
}

fn visit(scene: Scene) {
  ringing.leave_door()
  game.show(scene)
  history.forget()
  selection.pick_first_gap()
  Window.scroll_to("top")
}
