// The streets, where each house is a puzzle, and lights up when it's solved.
import widgets/tabs
import ../address
import ../choices
import ../game
import ../rules/door { Door, Street, doors_per_street }
import ../rules/grid { gaps_in }
import ../rules/invitation { Invitation, title_for }
import ../saving

type Quarter = street(Street) | friends

const quarters: List<Quarter> = Street.all.map(street => Quarter.street(street)) + [Quarter.friends]

pub view Streets() {
  var quarter = Quarter.street(choices.last_door.street)

  task follow_door {
    restart on game.scene
    match game.scene {
      :street(door) => @quarter = :street(door.street)
      :friend(_) => @quarter = :friends
      else => @quarter = :street(choices.last_door.street)
    }
  }

  <nav id="streets" class="streets" aria-label="Doors">
    // On the streets' names, the arrows go from street to street, and not about the table.
    <tabs.Tabs
      id="street"
      aria-label="Streets"
      items={quarters}
      selected={@quarter}
      on.select={@quarter = value}
      on.keydown={if event.key.starts_with("Arrow") { event.stop_propagation() }}
    >
      view label(each_quarter) { <Sign quarter={each_quarter}/> }
    </tabs.Tabs>
    <tabs.Panel id="street">
      if @quarter is :street(street) {
        <div class="houses street-{street.name}">
          for number in 1..=doors_per_street { <House door={Door { street, number }}/> }
        </div>
      } else {
        <FriendsDoors/>
      }
    </tabs.Panel>
  </nav>
}

view Sign(quarter: Quarter) {
  if quarter is :street(street) {
    <span class="name">{street.title}</span>
    <small>"{street.level} · {saving.progress.solved_on(street)}/{doors_per_street}"</small>
  } else {
    <span class="name">"Friends' doors"</span>
  }
}

// Each house takes its outline from its number, so that the street isn't all alike.
table outline(style: Int) -> Literal {
  0    => "M1 70V30L20 12l19 18v40z"
  1    => "M1 70V26l6-9h4V9h6v8h16l6 9v44z"
  2    => "M1 70V28h6v-8h6v-8h14v8h6v8h6v42z"
  3    => "M1 70V32l19-11 7 4v-9h6v12l6 4v38z"
  else => "M1 70V27q10-1 11-10a8 8 0 0 1 16 0q1 9 11 10v43z"
}

view House(door: Door) {
  <Facade
    title={door.address()}
    plate="{door.number}"
    style_number={door.number * 3 + door.number / 4 + Int(door.street)}
    is_solved={saving.progress.is_solved(door)}
    is_begun={not saving.progress.sheet_at(door).is_blank()}
    is_current={game.scene == :street(door)}
    link={address.link_to(door)}
  />
}

view FriendsDoors() {
  if saving.friends.doors.is_empty() {
    <p class="vacant">"When you open a link to a door that somebody has set, it's kept here."</p>
  } else {
    <div class="friends">
      for design, friend in saving.friends.doors key design {
        <Facade
          title={title_for(friend.name)}
          plate={title_for(friend.name)}
          style_number={gaps_in(design.givens)}
          is_solved={friend.is_solved}
          is_begun={not friend.sheet.is_blank()}
          is_current={game.scene is :friend(it) and it.design == design}
          link={address.link_to_friend(Invitation { design, name: friend.name })}
        />
      }
    </div>
  }
}

view Facade(
  title: Text,
  plate: Text,
  style_number: Int,
  is_solved: Bool,
  is_begun: Bool,
  is_current: Bool,
  link: Href,
) {
  live state = if is_solved { ", solved" } else if is_begun { ", begun" } else { "" }

  <a
    class="house"
    class.solved={is_solved}
    class.begun={is_begun}
    href={link}
    aria-label="{title}{@state}"
    aria-current={if is_current { "page" }}
  >
    <svg viewBox="0 0 40 70" aria-hidden="true">
      <path class="walls" d={outline(style_number % 5)}/>
      <path class="windows" d="M8 34h8v10H8zM24 34h8v10h-8z"/>
      <path class="entrance" d="M14.5 70V57a5.5 5.5 0 0 1 11 0v13z"/>
    </svg>
    <span dir="auto">{plate}</span>
  </a>
}
