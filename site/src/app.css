.stage {
  position: relative;
  height: 100dvh;
}
