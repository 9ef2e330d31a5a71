// The first screen.
import messages { translate }
import ./layout { Shell }
import ./parts { Heading }

view OverviewScreen() at "/" in Shell {
  <Heading
    title={translate("Overview")}
    detail={translate("What became of the weight that we collected.")}
  />
}
