// Who is warned of a hazard, and who is caught by one, as the claims in game.stet say it.
import ../game { Game }

// Base camp, and each team that's in contact, has just the warnings that have been given by now and
// haven't ended.
pub spec fn net_has_due_warnings(game: Game) -> Bool {
  game.base_knowledge.warnings == game.hazards.filter(it => it.warned <= game.now < it.until)
    and every rope in game.ropes {
      not rope.link.is_open or rope.knowledge.warnings == game.base_knowledge.warnings
    }
}
