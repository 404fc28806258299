trace member buys a sale item
  checkout:entry member items add
  price:entry sale total
  checkout:items ship post done

trace guest buys nothing
  checkout:entry guest items ship courier done
