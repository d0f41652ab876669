// The page: a canvas that fills the window.
import ./page/session
import ./page/stage { Stage }

view Page() {
  <main>
    <Stage/>
    if session.has_gpu == false { <p class="notice">"This page needs WebGPU."</p> }
  </main>
}
