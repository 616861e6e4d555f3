import ./board { Board }
import ./layout
import ./levels

view Page() {
  <main><Board circuit={layout.set_out(levels.tour[9].legs)}/></main>
}
