// The colored picture that marks a kind of food wherever it appears.
import icons { Icon }
import ../../src/food { Category }

fn drawing(category: Category) -> icons.Drawing {
  match category {
    :rice => icons.wheat
    :water => icons.droplets
    :canned => icons.cylinder
    :other => icons.package
  }
}

pub view FoodIcon(category: Category) {
  <span class="food-icon food-{category.name}"><Icon name={drawing(category)}/></span>
}
