// Every dish that the galley serves.
import ../../src/account
import ../../src/dishes
import ./layout { Shell }

view DishesScreen() at "/dishes" in Shell {
  live names = await Server.dishes.names()
  live is_cook = await Server.account.is_cook()

  <title>"Dishes"</title>
  <header>
    <h1>"Dishes"</h1>
    if @is_cook { <NewDishForm/> }
  </header>
  <ul class="list">
    for name in @names { <li class="dish-name">{name}</li> }
  </ul>
}

view NewDishForm() {
  <form
    class="row"
    on.submit={
      _ = await Server.dishes.add(form)
      form.reset()
    }
  >
    <div>
      <input name="name" aria-label="New dish" placeholder="New dish" required autocomplete="off"/>
    </div>
    <button class="primary">"Add dish"</button>
  </form>
}
