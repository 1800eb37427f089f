// The page's state: the saved game, and where the player is in it.
import storage
import ./rules/commissions { commission }
import ./rules/damselfly { Id }
import ./rules/game { Game }
import ./rules/genes { Genome }

live saved = storage.slot("game", Game())

pub live game = @saved.value
pub live request = commission(@game.gallery.size)

// The genes to mark damselflies against, while the player has the recipe open.
pub live recipe: Genome? = if @game.is_recipe_open { @request.emblem.genome } else { none }

pub fn choose(id: Id) { @saved.change(it => it.choose(id)) }

pub fn open_recipe(is_open: Bool) { @saved.change(it => it.open_recipe(is_open)) }
