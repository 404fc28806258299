function checkout
  entry -> member guest
  member -> items
  guest -> items
  items -> add ship                # A loop over the items.
  add calls price -> items
  ship -> post courier collect
  post -> done
  courier -> done
  collect -> done
  done

function price
  entry -> sale total
  sale -> total
  total
