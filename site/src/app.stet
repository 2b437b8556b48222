import ./stage/hall { Hall }
import ./stage/stage { Stage }
import ./window_size

view Page() {
  <main class="dark">
    <Hall room={window_size.room}/>
    <Stage room={window_size.room}/>
  </main>
}
