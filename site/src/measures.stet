// The part of the panel that a lab report's numbers come from.
import ./lab

pub view Measures() {
  <section id="clock">
    <h2>"Clock"</h2>
    <dl><div><dt>"Since pouring"</dt><dd>"{lab.seconds.to_fixed(1)} s"</dd></div></dl>
  </section>
}
