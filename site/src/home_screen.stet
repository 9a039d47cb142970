// The first address leads to the screen that the person's role uses most.
import router
import ./layout { Shell }

view HomeScreen() at "/" in Shell {
  task forward { router.replace("/skills") }
}
