// What invented dishes are made from. Many ingredients suit more than one role.
import ./cookbook { Role }

pub type Course = sweet | savoury

// The kind of a dish gives it the last word of its name, and its base.
pub table Kind | base: Str     | course: Course {
  cake         | "sponge"      | :sweet
  cheesecake   | "biscuit"     | :sweet
  cobbler      | "scone dough" | :sweet
  crumble      | "oats"        | :sweet
  eclair       | "choux"       | :sweet
  fool         | "cream"       | :sweet
  pancakes     | "batter"      | :sweet
  parfait      | "yoghurt"     | :sweet
  pavlova      | "meringue"    | :sweet
  pudding      | "bread"       | :sweet
  strudel      | "filo"        | :sweet
  sundae       | "ice cream"   | :sweet
  tart         | "shortcrust"  | :sweet
  turnover     | "puff pastry" | :sweet
  dumplings    | "suet"        | :savoury
  flatbread    | "pizza dough" | :savoury
  fritters     | "batter"      | :savoury
  gratin       | "potato"      | :savoury
  lasagne      | "pasta"       | :savoury
  omelette     | "egg"         | :savoury
  pie          | "shortcrust"  | :savoury
  pilaf        | "bulgur"      | :savoury
  ramen        | "noodles"     | :savoury
  risotto      | "rice"        | :savoury
  salad        | "lettuce"     | :savoury
  soup         | "stock"       | :savoury
  stew         | "lentils"     | :savoury
  tacos        | "tortilla"    | :savoury
}

// Returns the ingredients that could play a role in this kind of dish.
pub fn Kind.choices(self, role: Role) -> List<Str> {
  shelf = match (@course, role) {
    (_, :base) => @base
    (:sweet, :star) => sweet_stars
    (:sweet, :sauce) => sweet_sauces
    (:sweet, :seasoning) => sweet_seasonings
    (:sweet, :tang) => sweet_tangs
    (:sweet, :crunch) => sweet_crunches
    (:sweet, :garnish) => sweet_garnishes
    (:savoury, :star) => savoury_stars
    (:savoury, :sauce) => savoury_sauces
    (:savoury, :seasoning) => savoury_seasonings
    (:savoury, :tang) => savoury_tangs
    (:savoury, :crunch) => savoury_crunches
    (:savoury, :garnish) => savoury_garnishes
  }

  shelf.split(',').map(name => name.trim())
}

const sweet_stars = """
  apple, apricot, banana, blackberry, blueberry, cherry, chestnut, chocolate, coconut, coffee,
  damson, date, fig, gooseberry, mango, peach, pear, pineapple, plum, pumpkin, quince,
  raspberry, rhubarb, strawberry
  """

const sweet_sauces = """
  butterscotch, caramel, cream, custard, ganache, golden syrup, honey, lemon curd, maple syrup,
  mascarpone, treacle, yoghurt
  """

const sweet_seasonings = """
  allspice, anise, cardamom, cinnamon, clove, cocoa, elderflower, ginger, lavender, nutmeg,
  rose, saffron, vanilla
  """

const sweet_tangs = """
  brandy, buttermilk, kirsch, lemon, lime, marsala, orange, passion fruit, rum, sherry
  """

const sweet_crunches = """
  almonds, amaretti, biscuit, granola, hazelnuts, honeycomb, meringue, pecans, pistachios,
  praline, walnuts
  """

const sweet_garnishes = """
  almonds, angelica, candied peel, chocolate, cocoa, coconut, icing sugar, mint, pistachios,
  pomegranate, redcurrants, violets
  """

const savoury_stars = """
  artichoke, asparagus, aubergine, bacon, beef, beetroot, cauliflower, chicken, chickpea, cod,
  courgette, crab, duck, fennel, haddock, halloumi, lamb, leek, mushroom, mussel, pork, prawn,
  pumpkin, salmon, sausage, spinach, tofu, tomato
  """

const savoury_sauces = """
  butter, coconut milk, cream, fish sauce, ghee, gravy, hollandaise, mayonnaise, miso,
  olive oil, sour cream, soy sauce, tahini, tomato sauce, yoghurt
  """

const savoury_seasonings = """
  basil, black pepper, caraway, chilli, coriander, cumin, garlic, ginger, mustard, nutmeg,
  oregano, paprika, rosemary, saffron, sage, tarragon, thyme
  """

const savoury_tangs = """
  capers, cider, feta, gherkins, kimchi, lemon, lime, sherry, sumac, tamarind, vinegar,
  white wine
  """

const savoury_crunches = """
  almonds, breadcrumbs, cashews, celery, croutons, onion, peanuts, pine nuts, radish, sesame,
  walnuts
  """

const savoury_garnishes = """
  basil, chervil, chives, coriander, cress, dill, mint, olives, parmesan, parsley, pomegranate,
  rocket, spring onion
  """
