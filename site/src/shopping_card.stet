// Who is asked to shop next.
import avatar { Avatar }
import ../../src/shopping { Shopper }

pub view ShoppingCard(shopper: Shopper?) {
  <section class="card stack" class.my-turn={shopper?.is_me == true}>
    <h2>"Next to shop"</h2>
    if shopper is some(person) {
      <ShopperLine shopper={person}/>
    } else {
      <p class="muted">
        "Once people have had a cup, whoever is furthest behind is asked to shop."
      </p>
    }
  </section>
}

view ShopperLine(shopper: Shopper) {
  <div class="shopper">
    <Avatar name={shopper.name}/>
    <p>
      if shopper.is_me {
        <strong>"It's your turn"</strong>
        <small>"You're furthest behind. Could you do the next shop?"</small>
      } else {
        <strong>"It's {shopper.name}'s turn"</strong>
        <small>"Whoever is furthest behind does the next shop."</small>
      }
    </p>
  </div>
}
