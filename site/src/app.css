.stage {
  position: relative;
  height: 100dvh;
  container-type: size;
}
