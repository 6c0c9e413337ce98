<dialog id="screen"></dialog>
<script>
  const list = document.getElementById("shots");
  const stage = document.getElementById("screen");
  const panels = [...list.querySelectorAll("[data-first]")];
  const rate = Number(list.dataset.rate);
  let animation;

  // The frame is worked out from the clock, so a slow redraw never makes later panels late.
  function play(start) {
    const firstFrame = Number(start.dataset.first);
    let startTime, showing;
    function draw(time) {
      startTime ??= time;
      const frame = firstFrame + Math.floor((time - startTime) * rate / 1000);
      const at = panels.findIndex(panel => frame <= Number(panel.dataset.last));
      if (at < 0) return stage.close();
      if (at !== showing) {
        stage.replaceChildren(panels[at].cloneNode(true));
        for (const next of panels.slice(at + 1, at + 9)) next.querySelector("img").loading = "eager";
        showing = at;
      }
      animation = requestAnimationFrame(draw);
    }
    stage.showModal();
    animation = requestAnimationFrame(draw);
  }

  document.getElementById("play").onclick = () => { if (panels.length > 0) play(panels[0]); };
  for (const panel of panels) panel.querySelector("img").onclick = () => play(panel);
  stage.onclick = () => stage.close();
  stage.onclose = () => cancelAnimationFrame(animation);

  // A page that's opened from a file can't be told about a change, so it reloads while it's idle.
  // Text stays selected after the artist has copied it and gone to another window.
  setInterval(() => {
    if (!document.hidden && !stage.open && (getSelection().isCollapsed || !document.hasFocus())) {
      location.reload();
    }
  }, 3000);
</script>
