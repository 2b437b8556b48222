import ./stage/hall { Hall }
import ./window_size

view Page() {
  <main class="dark">
    <Hall room={window_size.room}/>
  </main>
}
