dish                | base        | star       | sauce         | seasoning    | tang     | crunch    | garnish
margherita pizza    | pizza dough | mozzarella | tomato sauce  | oregano      |          |           | basil
trifle              | sponge      | raspberry  | custard       | vanilla      | sherry   |           | almonds
pesto               | basil       | parmesan   | olive oil     | garlic       | lemon    | pine nuts |
caesar salad        | lettuce     | chicken    | mayonnaise    | anchovy      | lemon    | croutons  | parmesan
ratatouille         | courgette   | aubergine  | tomato sauce  | basil        |          |           | parsley
pad thai            | noodles     | prawn      | fish sauce    | chilli       | tamarind | peanuts   | coriander
fish and chips      | potato      | cod        | tartare sauce | salt         | vinegar  | batter    |
carbonara           | pasta       | bacon      | egg yolk      | black pepper |          |           | parmesan
dal                 | lentils     | spinach    | ghee          | cumin        | lime     |           | coriander
borscht             | stock       | beetroot   | sour cream    | caraway      | vinegar  |           | dill
guacamole           | avocado     | tomato     |               | chilli       | lime     | onion     | coriander
kedgeree            | rice        | haddock    | butter        | curry powder | lemon    |           | parsley
tiramisu            | sponge      | coffee     | mascarpone    |              | marsala  |           | cocoa
eton mess           | cream       | strawberry |               | vanilla      |          | meringue  | mint
apple pie           | shortcrust  | apple      | custard       | cinnamon     | lemon    |           |
baklava             | filo        | walnuts    | honey         | cardamom     | lemon    |           | pistachios
black forest gateau | sponge      | cherry     | cream         | cocoa        | kirsch   |           | chocolate
banoffee pie        | biscuit     | banana     | caramel       | salt         |          | pecans    | chocolate
