// A lane for each color, with its running use beside it.

import ../desk
import ../looking
import ../rules/outlook { Outlook, Stock }
import ./swatch { Swatch }
import ./track { Track }
import ./words { grams }

pub view Lanes() {
  for outlook in desk.outlooks {
    <div class="lane" class.chosen={outlook.color == looking.color}>
      <LaneHead outlook={outlook}/>
      <Track outlook={outlook}/>
    </div>
  }
}

view LaneHead(outlook: Outlook) {
  live row = min(looking.row, outlook.tally.rows() - 1)
  live used = outlook.used_after(@row)
  live stock = outlook.stock_after(@row)

  <button
    class="plain head"
    data-wording={outlook.dye.name}
    aria-pressed={outlook.color == looking.color}
    on.click={looking.choose(outlook.color)}
  >
    <Swatch rgb={outlook.dye.rgb}/>
    <span class="name">{outlook.dye.name}</span>
    <small class="used">"{grams(@used)} used"</small>
    <small class="stock" class.is-short={@stock is :short(_)}>{describe(@stock)}</small>
  </button>
}

fn describe(stock: Stock) -> Text {
  match stock {
    :before_start => "before the weighing"
    :left(batch, amount) => "{grams(amount)} left in batch {batch + 1}"
    :short(0) => "no wool"
    :short(amount) => "{grams(amount)} short by here"
  }
}
