/* How the piano's keys look, in the game (src/keyboard.css) and in the workshop (src/piano_fields.css). */
.keybed { position: relative; border-top: 5px solid #9c2b3a; background: #0d0912; }

.key {
  position: absolute;
  top: 0;
  display: flex;
  height: 100%;
  min-width: 0;
  min-height: 0;
  padding: 0 0 0.4rem;
  border: 1px solid #0d0912;
  border-top: 0;
  border-radius: 0 0 0.4rem 0.4rem;
  background: #f7f1e3;
  box-shadow: inset 0 -5px #0002;
  color: #5b5060;
  font-size: 0.8rem;
  line-height: 1.1;
  touch-action: manipulation;
}

.key.black {
  z-index: 1;
  height: 58%;
  background: #221b2b;
  box-shadow: inset 0 -5px #fff2, 0 2px 4px #0007;
  color: #c6bdd2;
  font-size: 0.68rem;
}

.key.missing { background: #3a3146; box-shadow: inset 0 10px 14px #0008; color: #a79db5; }
.key.missing.black { background: #1a1421; box-shadow: none; }
.key:focus-visible { outline: 3px solid #3b82f6; outline-offset: -4px; }
