import icons { Icon }
import widgets/dialog
import widgets/toasts
import ./desk
import ./views/conversation { Conversation }
import ./views/island_map { IslandMap }
import ./views/notebook { Notebook }
import ./views/tour_board { TourBoard }
import ./views/wish_list { WishList }

view Page() {
  <header class="masthead">
    <Icon name={icons.ship}/>
    <hgroup><h1>"Our Day in Port"</h1><p>"The excursion desk at St. Odile"</p></hgroup>
    if not desk.told.party.is_empty() {
      <button class="ghost end" on.click={confirm_starting_over()}>"Start over"</button>
    }
  </header>
  <main>
    <Conversation/>
    <div class="column">
      <IslandMap day={desk.shown_day}/>
      if desk.shown is some(shown) { <WishList shown={shown}/> }
      <Notebook/>
    </div>
    <TourBoard/>
  </main>
  <dialog.ConfirmDialog/>
  <toasts.ToastList/>
}

action confirm_starting_over() {
  skip if running

  detail = "Celeste will forget your party and all of its answers."
  if await dialog.confirm("Start over?", detail, accept: "Forget it all", is_destructive: true) {
    desk.start_over()
  }
}
