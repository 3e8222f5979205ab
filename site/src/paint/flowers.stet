// Each species' flower, drawn with a radius of about 10.
import browser
import ../rules/species { Species }
import ../rules/vector { Vector }
import ./shapes { Pen, disc, placed, silhouette }

const trumpet = "M0 -10Q7.5 -10.3 9.5 -3.1Q12.1 3.9 5.9 8.1Q0 12.7 -5.9 8.1"
  + "Q-12.1 3.9 -9.5 -3.1Q-7.5 -10.3 0 -10Z"

const star = "M0 -9.5L1.5 -2L9 -2.9L2.4 0.8L5.6 7.7L0 2.5L-5.6 7.7L-2.4 0.8L-9 -2.9L-1.5 -2Z"

const five_petals = "M0 0C-14 -14 14 -14 0 0C9 -17.6 17.6 9 0 0C19.6 3.1 -3.1 19.6 0 0"
  + "C3.1 19.6 -19.6 3.1 0 0C-17.6 9 -9 -17.6 0 0Z"

const pea_banner = "M0 3C-15 2 -9 -13 0 -8C9 -13 15 2 0 3Z"
const pea_wings = "M0 -1C-11 0 -7 12 0 6C7 12 11 0 0 -1Z"

pub fn paint(pen: Pen, species: Species, center: Vector, size: F64) {
  if size <= 0.0 { return }
  placed(pen, center, () => {
    // No two flowers are turned quite the same way.
    pen.rotate(center.x.sin())
    pen.scale(size, size)
    disc(pen, Vector { y: 1.5 }, 10.0, "#20183028")
    match species {
      :glory => paint_trumpet(pen, "#4a7dff", "#a9c3ff")
      :bindweed => paint_trumpet(pen, "#fff6fa", "#f58fc0")
      :susan => {
        silhouette(pen, five_petals, "#ffb81f")
        disc(pen, Vector {}, 3.2, "#33170f")
      }
      :bean => {
        silhouette(pen, pea_banner, "#e8261c")
        silhouette(pen, pea_wings, "#ff6a45")
        disc(pen, Vector {}, 1.6, "#8f1010")
      }
    }
  })
}

fn paint_trumpet(pen: Pen, color: Str, rib_color: Str) {
  silhouette(pen, trumpet, color)
  silhouette(pen, star, rib_color)
  disc(pen, Vector {}, 2.6, "#fff6c4")
}
