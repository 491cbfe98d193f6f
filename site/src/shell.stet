// The frame around the screens that need an account. It offers each person only what they may use.
import avatar { Avatar }
import icons { Icon }
import router
import ../../src/account
import ./layout { Layout }

pub view Shell(children: view()) in Layout {
  live me = await Server.account.me()

  task live { await Server.follow_changes() }

  <div class="shell" class.side={@me.is_crew}>
    <header>
      <a class="brand" href="/"><Icon name={icons.building_2}/>{@me.building}</a>
      <nav>
        if @me.is_crew {
          <Link section="board"><Icon name={icons.activity}/>"Right now"</Link>
          <Link section="log"><Icon name={icons.clipboard_list}/>"Failures"</Link>
          <Link section="equipment"><Icon name={icons.cog}/>"Equipment"</Link>
          <Link section="apartments"><Icon name={icons.door_closed}/>"Apartments"</Link>
        }
        if @me.is_manager {
          <Link section="credits"><Icon name={icons.receipt}/>"Credits"</Link>
          <Link section="people"><Icon name={icons.users}/>"People"</Link>
          <Link section="settings"><Icon name={icons.sliders_horizontal}/>"Settings"</Link>
        }
        if @me.has_home or not @me.is_crew {
          <Link section="home"><Icon name={icons.house}/>"My home"</Link>
        }
        if not @me.is_crew {
          <Link section="account"><Icon name={icons.user}/>"Account"</Link>
        }
      </nav>
      <div class="row account">
        <a href="/account" aria-label="Your account">
          <Avatar name={@me.name}/>
          <span class="wide-only">{@me.name} <small class="muted">{@me.role.title}</small></span>
        </a>
        <button class="ghost small" on.click={Server.sign_out("/")}>"Sign out"</button>
      </div>
    </header>
    <main class="flow">children()</main>
  </div>
}

view Link(section: Str, children: view()) {
  live is_current = router.segments().first() is some(first) and first == section

  <a href="/{section}" aria-current={if @is_current { "page" }}>
    children()
  </a>
}
