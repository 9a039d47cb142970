// The first address leads to the screen that the person's role uses most.
import router
import ../../src/account
import ./layout { Shell }

view HomeScreen() at "/" in Shell {
  live me = await Server.account.me()

  task forward {
    router.replace(
      if @me.is_instructor { "/class" } else if @me.may_observe { "/queue" } else { "/checklist" }
    )
  }
}
