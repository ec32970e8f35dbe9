// Someone answers each door.
import icons
import ../rules/grid { gaps_in }
import ../rules/scene { Scene }

pub data Resident { icon: icons.Drawing, greeting: Text }

const residents = [
  Resident { icon: icons.cat, greeting: "A cat answers. She heard you the first time." },
  Resident { icon: icons.rabbit, greeting: "A rabbit answers, all ears." },
  Resident { icon: icons.snail, greeting: "A snail answers. He set off at the first chime." },
  Resident { icon: icons.bird, greeting: "A wren answers, and whistles it all back to you." },
  Resident { icon: icons.dog, greeting: "A dog answers. This is the best day of his life." },
  Resident { icon: icons.ghost, greeting: "A ghost answers. Hardly anyone thinks to ring." },
  Resident { icon: icons.turtle, greeting: "A tortoise answers, a little out of breath." },
  Resident { icon: icons.squirrel, greeting: "A squirrel answers with her mouth full." },
  Resident { icon: icons.bot, greeting: "A robot answers. It has checked your work twice." },
  Resident { icon: icons.rat, greeting: "A mouse answers, and asks if you've seen the cat." },
  Resident { icon: icons.panda, greeting: "A panda answers. You've woken him, but nicely." },
]

pub fn resident_at(scene: Scene) -> Resident {
  turn = match scene {
    :street(door) => door.number - 1 + 3 * Int(door.street)
    :friend(invitation) => gaps_in(invitation.design.givens)
    else => 0
  }

  residents[turn % residents.size]
}
