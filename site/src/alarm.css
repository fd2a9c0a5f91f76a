.alarm {
  display: flex;
  align-items: center;
  gap: 10px;
  padding: 7px 10px;
  border: 1px solid var(--hole);
  border-radius: 8px;
  background: #4a141c;
  box-shadow: 0 4px 24px #000a;
}
.alarm p { flex: 1; margin: 0; line-height: 1.3; font-variant-numeric: tabular-nums; }
.alarm.restarting { border-color: #6b5616; background: #2a2210; }
