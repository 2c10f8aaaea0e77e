// The bands that run along the journey: for cost, risk, cover and papers.
import icons { Icon }
import ../rules/bands { Stretch }
import ../rules/cover { Cover }
import ../rules/custody { Holder }
import ../rules/journey { Party, Point }
import ../rules/plan { Plan }
import ../words
import ./scale

// `role` finishes the label, as " pays" does in "Seller pays".
pub view PartyBand(label: Str, stretches: [Stretch<Party>], role: Str) {
  <ol class="band solid" aria-label={label}>
    for stretch in stretches key stretch.value {
      text = "{stretch.value.label}{role}"
      <Piece
        from={scale.at_index(stretch.start)}
        to={scale.at_index(stretch.end)}
        data-tone={stretch.value.name}
        data-tip="{text}: {words.span(stretch.start, stretch.end)}"
      >
        <Icon name={party_icon(stretch.value)}/><span>{text}</span>
      </Piece>
    }
  </ol>
}

pub view CoverBand(stretches: [Stretch<Cover>]) {
  <ol class="band" aria-label="Cover">
    for i, stretch in stretches key i {
      is_gap = stretch.value == :uninsured
      <Piece
        from={scale.at_index(stretch.start)}
        to={scale.at_index(stretch.end)}
        data-tone={if is_gap { "uninsured" } else { "insured" }}
        data-tip="{words.cover(stretch.value)}: {words.span(stretch.start, stretch.end)}"
      >
        <Icon name={if is_gap { icons.shield_off } else { icons.shield_check }}/>
        <span>{words.cover(stretch.value)}</span>
      </Piece>
    }
  </ol>
}

// Each holder is drawn under the part of the journey that the cargo makes meanwhile.
pub view PapersBand(plan: Plan) {
  <ol class="band" aria-label="Papers">
    for spell in plan.papers_on_band() key spell.value {
      <Piece
        from={scale.at_day(plan.days, spell.start)}
        to={scale.at_day(plan.days, spell.end)}
        data-tone={spell.value.name}
        data-tip="{spell.value.label}: {words.spell_dates(plan, spell)}"
      >
        <Icon name={holder_icon(spell.value)}/><span>{spell.value.label}</span>
      </Piece>
    }
  </ol>
}

// Names every holder, since a narrow piece of the band has no words and paper has no tooltips.
pub view HolderList(plan: Plan) {
  <ol class="holders" aria-label="Who holds the papers">
    for spell in plan.papers key spell.value {
      <li data-tone={spell.value.name}>
        <Icon name={holder_icon(spell.value)}/>
        <b>{spell.value.label}</b>", {words.spell_dates(plan, spell)}"
      </li>
    }
  </ol>
}

view Piece(from: F64, to: F64, children: view(), ...li) {
  <li style.left="{from.round_to(1)}%" style.width="{(to - from).round_to(1)}%" ...>children()</li>
}

pub fn party_icon(party: Party) -> icons.Drawing {
  if party == :seller { icons.factory } else { icons.store }
}

table holder_icon(holder: Holder) -> icons.Drawing {
  :not_issued                   => icons.file_clock
  :seller                       => icons.factory
  :sellers_bank or :buyers_bank => icons.landmark
  :in_transit                   => icons.send
  :buyer                        => icons.store
  :carrier                      => icons.stamp
  :no_original                  => icons.file_check
}
