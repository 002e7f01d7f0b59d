import icons
import ../model/party { Wish }

pub table wish_icon(wish: Wish) -> icons.Drawing {
  :snorkeling => icons.fish
  :thrills    => icons.zap
  :rainforest => icons.leaf
  :beach      => icons.tree_palm
  :animals    => icons.turtle
  :history    => icons.castle
  :tasting    => icons.cookie
  :anything   => icons.sun
}
