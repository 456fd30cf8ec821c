// Tells apart the values that the model can't work out. Two mentions of `s.jobs` are the same count
// only if `s` holds the same thing at both.
import /src/syntax

pub type Identity { number: Size }

// An identity that's like no other has no recipe but its own number.
type Recipe = alone(Size) | expression(text: Text, parts: List<Identity>)

pub type Identities { recipes: Set<Recipe> = Set() }

pub fn Identities.new() -> Identities { Identities {} }

fn Identities.of_recipe(edit self, recipe: Recipe) -> Identity {
  number = @recipes.position(recipe) else @recipes.size
  @recipes.put(recipe)
  Identity { number }
}

pub fn Identities.fresh(edit self) -> Identity { @of_recipe(:alone(@recipes.size)) }

pub fn Identities.of(edit self, text: Str, parts: [Identity]) -> Identity {
  if syntax.is_shortened(text) { @fresh() } else { @of_recipe(:expression(text, parts)) }
}
