// The picture along the top of the strip. It's 1000 units wide, so that a place on the strip's
// scale is ten times as far along here. The far shore is the near one in a mirror.
import ../rules/journey { Leg }
import ../rules/plan { Plan }
import ../rules/shipment { Load }

// Where the cargo's bottom middle and the ship's middle are during each leg.
table places(leg: Leg) -> (Int, Int, Int) {
  :loading      => (70, 112, 366)
  :haulage      => (125, 115, 366)
  :origin_port  => (241, 126, 366)
  :lifting_on   => (330, 82, 366)
  :voyage       => (508, 106, 500)
  :lifting_off  => (670, 82, 634)
  :arrival_port => (759, 126, 634)
  :delivery     => (861, 115, 634)
  :unloading    => (930, 112, 634)
}

pub view Scene(plan: Plan, leg: Leg) {
  (x, y, ship_x) = places(leg)
  load = plan.shipment.load

  <svg class="scene" viewBox="0 0 1000 152" aria-hidden="true">
    <rect class="sky" width="1000" height="152"/>
    <path
      class="cloud"
      d="M418 58a9 9 0 0 1 12-9a13 13 0 0 1 25-1a8 8 0 0 1 9 10zM548 74a7 7 0 0 1 9-7a10 10 0 0 1 19 0a6 6 0 0 1 7 7z"
    />
    <g class="moves" style.translate="{ship_x}px 0"><Ship/></g>
    <Sea/>
    <Shore load={load}/>
    <g transform="translate(1000 0) scale(-1 1)"><Shore load={load}/></g>
    <Premises/>
    <Truck x={110}/>
    <Truck x={846}/>
    <text x="150" y="144">{plan.route.origin}</text>
    <text x="850" y="144">{plan.route.destination}</text>
    <g
      class="moves cargo"
      data-tone={plan.shipment.handover.risk_bearer(leg).name}
      style.translate="{x}px {y}px"
    >
      <Cargo load={load}/>
    </g>
  </svg>
}

view Sea() {
  <rect class="sea" x="300" y="132" width="400" height="20"/>
  <path class="waves" d="M300 141h400M316 147h384"/>
}

view Shore(load: Load) {
  <path
    class="town"
    d="M52 126V84h14v-12h12v24h10V64h16v62M108 126V88h16v-14h14v22h12V80h18v46M172 126V98h20v-10h14v38z"
  />
  <rect class="land" y="126" width="302" height="26"/>
  <path
    class="steel"
    d="M270 126V52M296 126V52M270 100h26M270 76l26 24M270 76h26M250 52h128M283 52V34l-33 18M283 34l70 18"
  />
  <path class="cable" d="M324 52v14M336 52v14M319 66h22"/>
  if load == :full {
    <path class="boxes" d="M190 113h30v13h-30zM190 99h30v13h-30zM196 85h30v13h-30z"/>
  } else {
    <path class="shed" d="M186 126V102l38-13l38 13v24z"/>
    <path class="doorway" d="M194 108h22v18h-22zM223 106h36v20h-36z"/>
  }

  // This is a forklift.
  <path class="machine" d="M38 121v-10h4v-9h9v19z"/>
  <path class="cable" d="M54 98v24M54 113h28"/>
  <path class="wheels" d="M41 123h0M50 123h0"/>
}

view Premises() {
  <path class="premises" data-tone="seller" d="M0 126V74h6v22l14-9v9l14-9v39z"/>
  <path class="premises" data-tone="buyer" d="M966 126V96l17-12l17 12v30z"/>
  <path class="windows" d="M5 104h6v6H5zM15 104h6v6h-6zM25 104h6v6h-6zM975 106h16v20h-16z"/>
}

view Truck(x: Int) {
  <g transform="translate({x} 0)">
    <path class="machine" d="M-2 115h35v-13h9l6 8v11H-2z"/>
    <path class="windows" d="M36 105h5l4 5h-9z"/>
    <path class="wheels" d="M5 123h0M14 123h0M40 123h0"/>
  </g>
}

view Ship() {
  <path class="bridge" d="M-56 120V94h15v26zM-53 86h6v8h-6z"/>
  <path class="boxes" d="M-38 107h30v13h-30zM-7 107h30v13H-7zM24 107h24v13H24zM-38 93h30v13h-30z"/>
  <path class="machine" d="M-60 120H50l14-5l-14 21H-54z"/>
}

// The cargo has the color of whoever bears its risk. In a shared container, it's one lot of three.
view Cargo(load: Load) {
  <path class="pin" d="M-5 -27h10l-5 8z"/>
  if load == :full {
    <rect class="lot" x="-15" y="-14" width="30" height="14" rx="1"/>
    <path class="ribs" d="M-10 -11v8M-5 -11v8M0 -11v8M5 -11v8M10 -11v8"/>
  } else {
    <rect class="shell-box" x="-15" y="-14" width="30" height="14" rx="1"/>
    <path class="boxes" d="M-13 -9h7v8h-7zM7 -10h6v9h-6z"/>
    <rect class="lot" x="-5" y="-12" width="11" height="11"/>
  }
}
