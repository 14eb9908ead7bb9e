// The frame around the screens that need an account, with the links for each role.
import avatar { Avatar }
import icons { Icon }
import router
import ../../src/account
import ./layout { Layout }

pub view Shell(children: view()) in Layout {
  live me = await Server.account.me()

  // Shows what the rest of the office has done meanwhile.
  task live { await Server.follow_changes() }

  <div class="shell">
    <header>
      <a class="brand" href="/"><Icon name={icons.scale}/>"Files Dealt in Turn"</a>
      <nav>
        if @me.role is :officer {
          <NavLink to="desk"><Icon name={icons.folder_open}/>"Open files"</NavLink>
          <NavLink to="past"><Icon name={icons.archive}/>"Past files"</NavLink>
        }
        if @me.role is :clerk {
          <NavLink to="register"><Icon name={icons.stamp}/>"Register files"</NavLink>
        }
        if @me.role is :supervisor {
          <NavLink to="turn"><Icon name={icons.list_ordered}/>"The turn"</NavLink>
          <NavLink to="files"><Icon name={icons.folders}/>"Files"</NavLink>
          <NavLink to="record"><Icon name={icons.scroll_text}/>"Record"</NavLink>
          <NavLink to="people"><Icon name={icons.users}/>"People"</NavLink>
        }
      </nav>
      <div class="row">
        <a class="me" href="/account" aria-label="Your account">
          <Avatar name={@me.name}/>
          <span class="wide-only">{@me.name}<small class="muted">{@me.role.title}</small></span>
        </a>
        <button
          class="ghost icon"
          aria-label="Sign out"
          data-tip="Sign out"
          on.click={Server.sign_out("/")}
        >
          <Icon name={icons.log_out}/>
        </button>
      </div>
    </header>
    <main class="flow">children()</main>
  </div>
}

view NavLink(to: Str, children: view()) {
  <a href="/{to}" aria-current={if router.segments().first() == to { "page" }}>
    children()
  </a>
}
