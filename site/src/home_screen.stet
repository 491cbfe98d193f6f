// A tenant's own home.
import icons { Icon }
import time { YearMonth }
import ../../src/my_home { MyHome, ServiceNow }
import ./service_mark { ServiceIcon }
import ./shell { Shell }
import ./statement_view { StatementView }
import ./words

view HomeScreen(stay: Text? = none, edit month: YearMonth? = none) at "/home" in Shell {
  live found = await Server.my_home.current(stay, @month)

  <title>"My home"</title>
  if @found is some(home) {
    <header>
      <hgroup>
        <h1>"Apartment {home.stay.label}"</h1>
        <p>{words.stay(home.stay.first_day, home.stay.last_day)}</p>
      </hgroup>
    </header>
    if not home.services.is_empty() {
      <div class="services">
        for now in home.services key now.service.name { <ServiceCard now={now}/> }
      </div>
    }
    <StatementView statement={home.statement} on.month={@month = value}/>
    if not home.other_stays.is_empty() { <OtherHomes home={home}/> }
  } else {
    <h1>"My home"</h1>
    <div class="empty">
      <Icon name={icons.key_round}/>
      <p>
        "Ask the manager to link your account to your apartment. Your credits will then show here."
      </p>
    </div>
  }
}

view ServiceCard(now: ServiceNow) {
  live service = now.service

  <div class="card service {@service.name}" class.out={now.status is :out}>
    <ServiceIcon service={@service}/>
    <hgroup>
      match now.status {
        :out => {
          <h2>"No {@service.name}"</h2>
          if now.running is some(running) {
            <p>
              "Since {words.short_time(running.since)}. The crew know, and your clock is running."
            </p>
          }
        }
        :reduced => {
          <h2>"{@service.title} is on"</h2>
          <p>"Some of its equipment is down, and the rest is supplying you."</p>
        }
        :on => {
          <h2>"{@service.title} is on"</h2>
          <p>"If it isn't, tell a superintendent, who can start your clock."</p>
        }
        :unsupplied => {
          <h2>"{@service.title} isn't tracked"</h2>
          <p>"No equipment is listed as supplying it to your home."</p>
        }
      }
    </hgroup>
    if now.running is some(running) { <b role="timer">{words.length(running.minutes)}</b> }
  </div>
}

view OtherHomes(home: MyHome) {
  <section>
    <h2>"Your other homes here"</h2>
    <ul class="list">
      for stay in home.other_stays {
        <li>
          <div>
            <a href="/home?stay={stay.id}">"Apartment {stay.label}"</a>
            <small>{words.stay(stay.first_day, stay.last_day)}</small>
          </div>
        </li>
      }
    </ul>
  </section>
}
