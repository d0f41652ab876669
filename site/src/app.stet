// The page: a canvas that fills the window.
import browser
import ./page/session

view Page() {
  <main>
    <canvas
      role="img"
      aria-label="A cutaway of a tidal flat, where mudskipper fathers carry air down to their buried eggs."
      on.mount={session.show_on(element)}
    ></canvas>
    if session.has_gpu == false { <p class="notice">"This page needs WebGPU."</p> }
  </main>
}
