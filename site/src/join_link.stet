// A study's link: the card where its producer makes one, and the screen that it opens.
import browser
import icons { Icon }
import router
import widgets/toasts
import ../../src/links
import ./layout { Shell }

pub view LinkCard(study_id: Text, code: Text?) {
  <div class="card stack">
    <hgroup>
      <h3>"Share a link"</h3>
      <p>"Anyone who has it can sign in and join the panel while the study is open."</p>
    </hgroup>
    if code is some(secret) {
      <LinkField study_id={study_id} code={secret}/>
    } else {
      <div>
        <button on.click={await Server.links.switch(study_id, true)}>
          <Icon name={icons.link}/>"Make a link"
        </button>
      </div>
    }
  </div>
}

view LinkField(study_id: Text, code: Text) {
  var origin = ""
  live address: Text = "{@origin}/join/{study_id}/{code}"

  // The server draws this screen first, and only the browser knows its address.
  task find_origin { @origin = window.location.origin }

  <div class="row field-and-button">
    <input aria-label="The link" readonly value={@address}/>
    <button
      on.click={
        is_copied = await Clipboard.write(@address)
        toasts.show(if is_copied { "Link copied." } else { "This browser wouldn't copy it." })
      }
    >
      "Copy"
    </button>
    <button class="ghost" on.click={await Server.links.switch(study_id, false)}>"Turn off"</button>
  </div>
}

view JoinScreen(id: Text, code: Text) at "/join/{id}/{code}" in Shell {
  live preview = await Server.links.preview(id, code)
  live details = @preview.details

  <title>"Join a panel"</title>
  <div class="card stack invitation">
    <hgroup><p class="eyebrow">{@details.game}</p><h1>{@details.title}</h1></hgroup>
    <p>
      "{@preview.producer} would like to know what you'd pay for {@preview.add_on_count.with_noun("add-on", "add-ons")}. You aren't buying anything."
    </p>
    if not @details.intro.is_blank() { <p class="intro">{@details.intro}</p> }
    <button
      class="primary"
      on.click={
        await Server.links.join(id, code)
        router.replace("/studies/{id}")
      }
    >
      "Take part"
    </button>
  </div>
}
