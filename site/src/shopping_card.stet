// Who is asked to shop next, and the list of what's running low.
import avatar { Avatar }
import icons { Icon }
import ../../src/shopping { Need, Shopper }

pub view ShoppingCard(shopper: Shopper?, needs: List<Need>) {
  <section class="card stack" class.my-turn={shopper?.is_me == true}>
    <h2>"Next to shop"</h2>
    if shopper is some(person) {
      <ShopperLine shopper={person}/>
    } else {
      <p class="muted">
        "Once people have had a cup, whoever is furthest behind is asked to shop."
      </p>
    }
    <ShoppingList needs={needs}/>
  </section>
}

view ShopperLine(shopper: Shopper) {
  <div class="shopper">
    <Avatar name={shopper.bare_name}/>
    <p>
      if shopper.is_me {
        <strong>"It's your turn"</strong>
        <small>"You're furthest behind. Could you do the next shop?"</small>
      } else {
        <strong>"It's {shopper.name}'s turn"</strong>
        <small>"Whoever is furthest behind does the next shop."</small>
      }
    </p>
  </div>
}

view ShoppingList(needs: List<Need>) {
  <ul class="needs" aria-label="Shopping list">
    for need in needs {
      <li>
        {need.description}
        <button
          class="ghost icon small"
          aria-label="Cross off {need.description}"
          data-tip="Cross off"
          on.click={await Server.shopping.cross_off(need.id)}
        >
          <Icon name={icons.x}/>
        </button>
      </li>
    }
  </ul>
  <form
    class="new-need"
    on.submit={
      await Server.shopping.add_need(form)
      form.reset()
    }
  >
    <div>
      <input
        name="description"
        aria-label="What's running low?"
        placeholder="What's running low?"
        autocomplete="off"
        required
      />
    </div>
    <button>"Add"</button>
  </form>
}
