.desk { --board-height: 90dvh; overflow: clip }
