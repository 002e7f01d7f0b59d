import icons { Icon }
import ./desk
import ./views/adults_form { AdultsForm }
import ./views/hours_form { HoursForm }
import ./views/party_form { PartyForm }
import ./views/questions { SeparationQuestion, SkillQuestion, WishesQuestion }
import ./views/recommendation { NoTime, Recommendation }

view Page() {
  <header class="masthead">
    <Icon name={icons.ship}/>
    <hgroup><h1>"Our Day in Port"</h1><p>"The excursion desk at St. Odile"</p></hgroup>
  </header>
  <main>
    <div class="column">
      <section class="panel desk" aria-label="The desk"><Conversation/></section>
    </div>
  </main>
}

view Conversation() {
  match desk.step {
    :ask_party => <PartyForm/>
    :ask_approved_adults => <AdultsForm everyone={desk.told.party}/>
    :ask_hours => <HoursForm known={desk.told.call}/>
    :ask_wishes(trip) => <WishesQuestion trip={trip}/>
    :ask_skill(check) => <SkillQuestion check={check}/>
    :ask_who_would_separate(together, wishes_if_split) => <SeparationQuestion
      together={together}
      wishes_if_split={wishes_if_split}
    />
    :recommend(advice) => <Recommendation advice={advice}/>
    :no_time => <NoTime/>
  }
}
