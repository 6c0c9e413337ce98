<dialog id="screen"></dialog>
<script>
  const list = document.getElementById("shots");
  const stage = document.getElementById("screen");
  const shots = [...list.children];
  const rate = Number(list.dataset.rate);
  let animation;

  // The frame is worked out from the clock, so a slow redraw never makes later shots late.
  function play(start) {
    const firstFrame = Number(start.dataset.first);
    let startTime, showing;
    function draw(time) {
      startTime ??= time;
      const frame = firstFrame + Math.floor((time - startTime) * rate / 1000);
      const at = shots.findIndex(shot => frame <= Number(shot.dataset.last));
      if (at < 0) return stage.close();
      if (at !== showing) {
        stage.replaceChildren(shots[at].cloneNode(true));
        for (const next of shots.slice(at + 1, at + 9)) next.querySelector("img").loading = "eager";
        showing = at;
      }
      animation = requestAnimationFrame(draw);
    }
    stage.showModal();
    animation = requestAnimationFrame(draw);
  }

  document.getElementById("play").onclick = () => { if (shots.length > 0) play(shots[0]); };
  for (const shot of shots) shot.querySelector("img").onclick = () => play(shot);
  stage.onclick = () => stage.close();
  stage.onclose = () => cancelAnimationFrame(animation);

  // A page that's opened from a file can't be told about a change, so it reloads while it's idle.
  // Text stays selected after the artist has copied it and gone to another window.
  setInterval(() => {
    if (!document.hidden && !stage.open && (getSelection().isCollapsed || !document.hasFocus())) {
      location.reload();
    }
  }, 3000);
</script>
