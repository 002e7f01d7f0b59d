import icons { Icon }
import ./desk
import ./views/agent { Says }
import ./views/party_form { PartyForm }

view Page() {
  <header class="masthead">
    <Icon name={icons.ship}/>
    <hgroup><h1>"Our Day in Port"</h1><p>"The excursion desk at St. Odile"</p></hgroup>
  </header>
  <main>
    <div class="column">
      <section class="panel desk" aria-label="The desk"><Conversation/></section>
    </div>
  </main>
}

view Conversation() {
  match desk.step {
    :ask_party => <PartyForm/>
    else => <Says headline="Thank you.">"That makes {desk.told.party.size} of you."</Says>
  }
}
