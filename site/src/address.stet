// Reads and writes the address, which names the scene so that Back, a bookmark and a shared link
// all work. visiting.stet follows it.
import browser
import router
import ./choices
import ./rules/door { Door }
import ./rules/invitation { Invitation }
import ./rules/scene { Scene }

pub live asked_for: Scene? = if router.query("friend") is some(code) {
  Scene.from_link(code)
} else if router.url.cut('?').1 is some(query) and is_cut_link(query) {
  Scene.bad_link
} else if router.query("door") == "draft" {
  Scene.draft
} else {
  Door.from_code(router.query("door") else "").map(door => Scene.street(door))
}

// Whether this is what's left of a link that was cut off before its code.
fn is_cut_link(query: Str) -> Bool { not query.is_empty() and "friend".starts_with(query) }

// An address that names no door goes on from the last one that was visited on the streets.
pub fn wanted_scene() -> Scene { @asked_for else :street(choices.last_door) }

pub fn link_to(door: Door) -> Href { "?door={door.code()}" }

pub fn link_to_friend(invitation: Invitation) -> Href { "?friend={invitation.code()}" }

// What goes before a link, for it to work from anywhere.
pub fn whole_address() -> Text { "{window.origin}{window.location.pathname}" }

pub const link_to_draft: Href = "?door=draft"
