// The steps in which piles' scales read. A step counts when a group's weights are next worked out.
import error
import json { Json }
import sql { Row }
import server/db { Tx }
import server/http
import server/verbs { Verbs }
import ./access { Nutritionist }
import ./piles
import ./units { Name, Step }

pub fn add_routes(edit router: http.Router<Text>) {
  router.change("PUT /piles/:pile/step", set_step)
  router.change("DELETE /piles/:pile/step", end_step)
}

data PileStep is Row { pile: Name, kg: Step }

// Leaves out the piles that have none.
pub fn of_piles(edit tx: Tx, names: [Name]) -> Map<Name, Step> {
  rows = tx.all<PileStep>("select * from {access.pile_steps()} where pile = any({names})")
  Map.of(rows, row => (row.pile, row.kg))
}

data NewStep is Json { kg: Step }

fn set_step(nutritionist: Nutritionist, edit tx: Tx, pile: Name, step: NewStep) {
  _ = piles.find(edit tx, pile)
  tx.execute("""
    insert into {access.edit_pile_steps(nutritionist)} (pile, kg) values ({pile}, {step.kg})
    on conflict (pile) do update set kg = excluded.kg
    """)
}

fn end_step(nutritionist: Nutritionist, edit tx: Tx, pile: Name) {
  _ = piles.find(edit tx, pile)
  if of_piles(edit tx, [pile]).is_empty() {
    fail error.new(404, "That pile has no step.", code: "no_step")
  }

  tx.execute("delete from {access.edit_pile_steps(nutritionist)} where pile = {pile}")
}
