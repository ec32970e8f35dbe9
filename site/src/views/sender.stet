// Names a door that's ready, and hands over its link.
import icons { Icon }
import widgets/dialog
import ../address
import ../rules/invitation { Invitation, longest_name, title_for }
import ../setting

pub view Sender(invitation: Invitation) {
  var is_open = false

  <button id="send" class="primary" on.click={@is_open = true}>
    <Icon name={icons.send}/>"Send it"
  </button>
  if @is_open {
    <Envelope invitation={invitation} on.close={@is_open = false}/>
  }
}

view Envelope(invitation: Invitation, on.close) {
  var site = address.whole_address()
  live link = "{@site}{address.link_to_friend(invitation)}"

  // The field goes back to the saved name if it's too long, or if another tab changes that.
  var typed: Text = invitation.name

  task follow_name {
    restart on @typed, invitation.name
    @typed = invitation.name
  }

  // The link that was last copied, and whether the browser allowed it.
  var copied: (Text, Bool)? = none

  action copy_link() {
    skip if running

    text = copy @link
    is_copied = await Clipboard.write(text)
    @copied = (text, is_copied)
  }

  <dialog.Dialog class="envelope" aria-label="Send your door" on.close={on.close()}>
    <h2>"Send your door"</h2>
    <label>
      "Name"
      <input
        aria-label="Name"
        dir="auto"
        autocomplete="off"
        placeholder={title_for("")}
        value={edit @typed}
        on.input={setting.rename(value)}
      />
      <small>"Up to {longest_name} characters."</small>
    </label>
    <label>"Link" <input readonly value={@link}/></label>
    <p role="status">
      match @copied {
        some((text, true)) if text == @link => "Copied. Paste it in a message to your friend."
        some((_, false)) => "This browser wouldn't copy it, so select the link and copy it by hand."
        else => "The link holds the whole door, so later changes here won't alter it."
      }
    </p>
    <footer>
      <button class="ghost" on.click={on.close()}>"Close"</button>
      <a class="button" href={address.link_to_friend(invitation)}>"Open it"</a>
      <button class="primary" on.click={copy_link()}>"Copy the link"</button>
    </footer>
  </dialog.Dialog>
}
