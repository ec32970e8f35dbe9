// What the page is showing.
import ./door { Door }
import ./invitation { Invitation, title_for }

pub type Scene = street(Door) | friend(Invitation) | draft | bad_link

pub fn Scene.from_link(code: Str) -> Scene {
  // No link opens a door that isn't ready.
  claim result == :bad_link or (result is :friend(it) and it.design.puzzle() is not none)

  // One that can be read opens its door, if that's ready.
  claim if Invitation.from_code(code) is some(it) and it.design.puzzle() is not none {
    result == :friend(it)
  }

  invitation = Invitation.from_code(code) else return :bad_link
  if invitation.design.puzzle() is none { :bad_link } else { :friend(invitation) }
}

pub fn Scene.title(self) -> Text {
  match self {
    :street(door) => door.address()
    :friend(invitation) => title_for(invitation.name)
    :draft => "Your own door"
    :bad_link => "No door here"
  }
}
