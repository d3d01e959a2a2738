// One person's standing in each module.
import avatar { Avatar }
import ../../src/account
import ../../src/profiles { HeldPlace, Prospect }
import ./activity_parts { ActivityColumns, RecentCount, Service }
import ./emeritus_list { ReturnOffer }
import ./latest_reviews { LatestReviews }
import ./layout { Shell }
import ./review_form { LogReviewButton }
import ./step_down_button { StepDownButton }

view OwnScreen() at "/me" in Shell {
  live me = await Server.account.me()
  live profile = await Server.profiles.mine()

  <ProfilePage person_id={@me.id} profile={@profile} is_own={true}/>
}

view PersonScreen(id: Text) at "/people/{id}" in Shell {
  live me = await Server.account.me()
  live profile = await Server.profiles.one(id)

  <ProfilePage person_id={id} profile={@profile} is_own={id == @me.id}/>
}

view ProfilePage(person_id: Str, profile: profiles.Profile, is_own: Bool) {
  <title>"{profile.name} · Emeritus"</title>
  <main class="flow">
    <header>
      <Avatar class="portrait" name={profile.name}/>
      <hgroup>
        <h1>{profile.name}</h1>
        <p>"Each module goes by its own reviews."</p>
      </hgroup>
      if is_own { <LogReviewButton class="primary"/> }
    </header>
    <div class="with-aside">
      <div class="stack">
        <section class="places">
          <h2>"Places"</h2>
          if profile.places.is_empty() { <p class="empty">"No place in any module yet."</p> }
          <ul class="list">
            for place in profile.places key place.holder.seat.module_id {
              <PlaceRow place={place} is_own={is_own}/>
            }
          </ul>
        </section>
        <Prospects prospects={profile.prospects}/>
      </div>
      <aside><LatestReviews scope={:reviewer} id={person_id}/></aside>
    </div>
  </main>
}

view PlaceRow(place: HeldPlace, is_own: Bool) {
  <li tabindex="-1">
    <div class="person">
      <a class="module-name" href="/modules/{place.holder.seat.module_id}">{place.module}</a>
      <small><Service holder={place.holder}/></small>
    </div>
    if is_own and place.holder.retired_on is not none {
      <ReturnOffer holder={place.holder} module_name={place.module}/>
    }
    if is_own and place.holder.may_step_down {
      <StepDownButton module_id={place.holder.seat.module_id} module_name={place.module}/>
    }
    <ActivityColumns holder={place.holder}/>
  </li>
}

view Prospects(prospects: [Prospect]) {
  <section class="prospects">
    <h2>"In line to succeed"</h2>
    if prospects.is_empty() {
      <p class="empty">"Not ranked in any module."</p>
    }
    <ul class="list">
      for prospect in prospects {
        <li>
          <div class="person">
            <a class="module-name" href="/modules/{prospect.module_id}">{prospect.module}</a>
            <small>"Ranked {prospect.rank} of {prospect.out_of}"</small>
          </div>
          <RecentCount count={prospect.recent_reviews}/>
        </li>
      }
    </ul>
  </section>
}
