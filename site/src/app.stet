import ./pictures/cloth { Weaves }
import ./stage { Stage }

view Page() {
  <main class="dark">
    <Weaves/>
    <header class="masthead"><h1>"The Ambitious Necktie"</h1></header>
    <div class="table"><Stage/></div>
  </main>
}
